// The magazine's details, and its backups.
import icons { Icon }
import uploads
import ../backups
import ../forms/forms
import ../store
import ./layout { Layout, Title }

view Settings() at "/settings" in Layout {
  magazine = store.register.magazine

  <Title text="Settings"/>
  <h1>"Settings"</h1>
  <section>
    <h2>"The magazine"</h2>
    <p>
      "{magazine.name} prints {magazine.spares.with_noun("spare copy", "spare copies")} of each issue."
    </p>
    <div class="row"><button on.click={forms.open(:magazine)}>"Edit"</button></div>
  </section>
  <section>
    <h2>"Backups"</h2>
    <p>
      "The register is kept in this browser and nowhere else, so clearing the browser's data erases it. "
      "Download a backup after each mailing, or to move to another computer."
    </p>
    <div class="row">
      <button class="primary" on.click={backups.download()}>
        <Icon name={icons.download}/>"Download a backup"
      </button>
      <uploads.FileButton
        accept=".json"
        multiple={false}
        on.files={for file in value { backups.restore(file) }}
      >
        <Icon name={icons.upload}/>"Restore a backup"
      </uploads.FileButton>
    </div>
  </section>
  <section>
    <h2>"Starting over"</h2>
    <div class="row">
      <button on.click={backups.start_afresh()}>"Start an empty register"</button>
    </div>
  </section>
}
