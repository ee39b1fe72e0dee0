// The page's state: the daybook, which is saved in the browser, and today's date.
import locale
import storage
import time { Date }
import ./rules/forecast
import ./sample/sample

pub var today = local_today()

// In the area `:unsent`, a save survives a browser that's killed, as it is by a power cut.
live saved = storage.slot("daybook", sample.shurfa(@today), area: :unsent)

pub live daybook = @saved.value
pub live register = @daybook.register
pub live upcoming = forecast.upcoming(@register, @today)

// The latest closed issues and the first planned ones, which is as many as a chart has room for.
pub live nearby =
  @register.mailings[max(0, @register.mailings.size - 5)..] + @upcoming[..min(5, @upcoming.size)]

fn local_today() -> Date { locale.local_date(Clock.now()) else time.date(Clock.now()) }

// A page that's left open overnight mustn't date its entries yesterday.
task follow_the_date {
  loop {
    await sleep(1m)
    @today = local_today()
  }
}
