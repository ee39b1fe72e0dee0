import icons { Icon }
import ../rules/whereabouts { Method }

pub view MethodIcon(method: Method) {
  <span class="row muted" role="img" aria-label={method.label} data-tip={method.label}>
    match method {
      :courier => <Icon name={icons.bike}/>
      :post => <Icon name={icons.mailbox}/>
      :airmail => <Icon name={icons.plane}/>
      :pickup => <Icon name={icons.store}/>
    }
  </span>
}
