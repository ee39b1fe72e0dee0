// The frame around every screen.
import icons { Icon }
import router
import widgets/dialog
import widgets/toasts
import widgets/tooltips
import ../backups
import ../forms/open_form { OpenForm }
import ../store

pub view Layout(children: view()) {
  <div class="shell side">
    <header>
      <a class="brand" href="/" dir="auto">{store.register.magazine.name}</a>
      <nav>
        <Place section=""><Icon name={icons.lamp_desk}/>"Desk"</Place>
        <Place section="issues"><Icon name={icons.library}/>"Issues"</Place>
        <Place section="people"><Icon name={icons.users}/>"Readers"</Place>
        <Place section="givers"><Icon name={icons.gift}/>"Givers"</Place>
        <Place section="bookshops"><Icon name={icons.store}/>"Bookshops"</Place>
        <Place section="daybook"><Icon name={icons.notebook_pen}/>"Daybook"</Place>
      </nav>
      <div class="row">
        <a class="button ghost" href="/settings"><Icon name={icons.settings}/>"Settings"</a>
      </div>
    </header>
    <main class="flow">
      <Banner/>
      children()
    </main>
    <OpenForm/>
    <dialog.ConfirmDialog/>
    <toasts.ToastList/>
    <tooltips.Tooltips/>
  </div>
}

view Banner() {
  if store.is_unreadable {
    <div class="alert danger row" role="alert">
      <span>"Your saved register couldn't be read, so this is the sample."</span>
      <button class="small end" on.click={backups.download()}>"Download what was saved"</button>
    </div>
  } else if store.has_save_failed {
    <div class="alert danger row" role="alert">
      <span>"This browser couldn't save your latest changes."</span>
      <button class="small end" on.click={backups.download()}>"Download a backup"</button>
    </div>
  } else if store.daybook.is_sample {
    <div class="sample-banner row screen-only">
      <span>"This magazine is a sample. Try a double number, a delay or a lost copy."</span>
      <button class="small end" on.click={backups.start_afresh()}>"Start your own"</button>
    </div>
  }
}

view Place(section: Str, children: view()) {
  live is_current = (router.segments().first() else "") == section

  <a href={Href.on_this_site("/{section}")} aria-current={if @is_current { "page" }}>
    children()
  </a>
}

pub view Title(text: Str) { <title>"{text} · {store.register.magazine.name}"</title> }

pub view NotFound() {
  <Title text="Not found"/>
  <div class="empty">
    <h1>"That isn't in the register"</h1>
    <a class="button" href="/">"Back to the desk"</a>
  </div>
}
