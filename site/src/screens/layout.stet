// The frame around every screen.
import icons { Icon }
import router
import widgets/toasts
import widgets/tooltips
import ../forms/open_form { OpenForm }
import ../store

pub view Layout(children: view()) {
  <div class="shell side">
    <header>
      <a class="brand" href="/" dir="auto">{store.register.magazine.name}</a>
      <nav>
        <Place section=""><Icon name={icons.lamp_desk}/>"Desk"</Place>
        <Place section="issues"><Icon name={icons.library}/>"Issues"</Place>
        <Place section="people"><Icon name={icons.users}/>"Readers"</Place>
        <Place section="givers"><Icon name={icons.gift}/>"Givers"</Place>
        <Place section="bookshops"><Icon name={icons.store}/>"Bookshops"</Place>
        <Place section="daybook"><Icon name={icons.notebook_pen}/>"Daybook"</Place>
      </nav>
      <small class="muted">"Kept in this browser only"</small>
    </header>
    <main class="flow">children()</main>
    <OpenForm/>
    <toasts.ToastList/>
    <tooltips.Tooltips/>
  </div>
}

view Place(section: Str, children: view()) {
  live is_current = (router.segments().first() else "") == section

  <a href={Href.on_this_site("/{section}")} aria-current={if @is_current { "page" }}>
    children()
  </a>
}

pub view Title(text: Str) { <title>"{text} · {store.register.magazine.name}"</title> }

pub view NotFound() {
  <Title text="Not found"/>
  <div class="empty">
    <h1>"That isn't in the register"</h1>
    <a class="button" href="/">"Back to the desk"</a>
  </div>
}
