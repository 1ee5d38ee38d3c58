// The winter so far, with a bar for each day.
import ../weather { Day, Sky, date }

pub view Diary(winter: [Day], today: Int) {
  now = winter.get(today) else return

  <section class="diary glass" aria-label="Weather diary">
    <p>
      <strong>"{date(today)}: {now.sky.label}"</strong>
      if winter.get(today + 1) is some(next) { <small>"Next: {next.sky.label}"</small> }
    </p>
    <div class="days">
      for day in winter key day.number {
        if day.number <= today {
          <i class="sky-{day.sky.name}" data-tip="{date(day.number)}: {day.sky.label}"></i>
        } else {
          <i></i>
        }
      }
    </div>
    <div class="legend">
      for sky in [Sky.storm, Sky.wind, Sky.frost, Sky.sleet] {
        <small><i class="sky-{sky.name}"></i>{sky.name}</small>
      }
    </div>
  </section>
}
