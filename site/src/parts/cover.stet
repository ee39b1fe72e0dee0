// A drawn cover, by which an issue can be told from its neighbors at a glance.
import ../rules/ids { IssueId }
import ../store

pub view Cover(id: IssueId) {
  issue = store.register.schedule.issues.get(id) else return
  name = store.register.magazine.name

  <div class="cover inks-{id % 5}" class.double={issue.is_double} aria-hidden="true">
    <svg viewBox="0 0 120 160">
      match id % 4 {
        0 => <Arches/>
        1 => <Stairs/>
        2 => <Sea/>
        else => <Tiles/>
      }
    </svg>
    <span class="masthead" class.long={name.char_count() > 8} dir="auto">{name}</span>
    <span class="foot">
      <span dir="auto">{issue.title}</span>
      <b>{store.register.schedule.numbers(id)}</b>
    </span>
  </div>
}

// The three windows of a Beirut house, behind their balcony.
view Arches() {
  for i in 0..3 {
    <path class="pale" d="M{13 + i * 33} 126V72q0-17 14-26q14 9 14 26v54z"/>
    <circle class="bright" cx={27 + i * 33} cy={88 - i * 9} r="8"/>
  }
  <path class="line" d="M8 104h104M8 109h104M8 126h104"/>
  for i in 0..14 { <path class="line" d="M{8 + i * 8} 104v22"/> }
}

view Stairs() {
  <circle class="bright" cx="38" cy="66" r="19"/>
  for i in 0..8 {
    <rect class="pale" x={8 + i * 13} y={117 - i * 10} width={104 - i * 13} height="9"/>
  }
  <path class="line" d="M14 117v-12l91-70v12"/>
}

view Sea() {
  <path class="bright" d="M26 84a34 34 0 0 1 68 0z"/>
  for i in 0..5 {
    <path class="wave" d="M8 {90 + i * 8}q6.5-5 13 0t13 0t13 0t13 0t13 0t13 0t13 0t13 0"/>
  }
}

view Tiles() {
  for i in 0..12 {
    <g transform="translate({21 + i % 4 * 26} {60 + i / 4 * 26})">
      <path class="pale" d="M0-13q2 11 13 13q-11 2-13 13q-2-11-13-13q11-2 13-13z"/>
      <circle class="bright" r="3"/>
    </g>
  }
}
