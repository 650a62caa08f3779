// A resident's first screen: the noise that's coming their way.
import locale
import ../../share/days { Day, WeekOffset }
import ../../src/calendar { Calendar, Job }
import ./own_work { OwnWork }
import ./shell { Shell }
import ./weeks { DayNumber, Meter, SideIcon, WeekGrid, WeekPager }
import ../../src/bookings
import ../../src/cancellations

view CalendarScreen(home_id: Text, edit week: WeekOffset = 0) at "/homes/{home_id}" in Shell {
  live shown = await Server.calendar.of_home(home_id, @week)
  live upcoming = await Server.bookings.upcoming(home_id)
  live notices = await Server.cancellations.notices(home_id)
  live mondays = @shown.weeks.map(it => it.monday)

  <title>"Calendar for {@shown.home}"</title>
  <header>
    <hgroup>
      <h1>"What {@shown.home} will hear"</h1>
      <p>
        "Between them, your neighbors can book at most {@shown.limit.with_noun("noisy day", "noisy days")} a week."
      </p>
    </hgroup>
    <a class="button primary" href="/homes/{home_id}/book">"Book noisy days"</a>
  </header>
  for notice in @notices {
    <div class="alert danger" role="status">
      <div>
        if notice.moved_to is some(new_day) {
          <b>"A manager moved your work on {days.label(notice.day)} to {days.label(new_day)}."</b>
        } else {
          <b>"A manager canceled your work on {days.label(notice.day)}."</b>
        }
        if notice.reason is some(reason) { <p>{reason}</p> }
      </div>
    </div>
  }
  <Outlook shown={@shown}/>
  <div class="stack">
    <WeekPager mondays={@mondays} offset={edit @week}/>
    <WeekGrid mondays={@mondays} summary_title="Noisy days">
      view cell(day) { <CalendarDay shown={@shown} day={day}/> }
      view summary(monday) {
        counted = @shown.weeks.first_where(it => it.monday == monday) else return
        <Meter noisy_days={counted.noisy_days} limit={@shown.limit}/>
      }
    </WeekGrid>
  </div>
  <div class="columns">
    <ComingUp
      jobs={@shown.jobs.filter(
        job => job.side != :own and job.day >= @shown.today and not job.is_stopped
      )}
    />
    <OwnWork home_id={home_id} upcoming={@upcoming}/>
  </div>
}

view Outlook(shown: Calendar) {
  live sources = shown.heard_today.map(job => {
    source = "{job.work.kind.title} in {job.home}"
    if job.is_stopped { "{source} (Stopped)" } else { source }
  })

  <dl class="stats">
    <div>
      <dt>"Today"</dt>
      if @sources.is_empty() {
        <dd class="success">"Quiet"</dd>
      } else {
        <dd class="warning">
          if shown.heard_today.all(job => job.is_stopped) { "Stopped" } else { "Noisy" }
        </dd>
        <dd>{locale.list(@sources)}</dd>
      }
    </div>
    <div>
      <dt>"Noisy days this week"</dt>
      <dd>"{shown.noisy_this_week} of {shown.limit}"</dd>
      if shown.noisy_this_week > shown.limit {
        <dd class="danger">"Booked before the manager changed a limit or a wall"</dd>
      }
    </div>
    <div>
      <dt>"Next noisy day"</dt>
      <dd>{shown.next_noisy_day.map(days.label) else "None booked"}</dd>
    </div>
  </dl>
}

view CalendarDay(shown: Calendar, day: Day) {
  live jobs = shown.jobs.filter(job => job.day == day)
  live is_quiet = shown.quiet_days.has(days.weekday(day)) and @jobs.is_empty()

  <div
    class="day"
    class.noisy={@jobs.any(job => job.side != :own)}
    class.closed={@is_quiet}
    class.past={day < shown.today}
    role="group"
    aria-label={days.label(day)}
  >
    <DayNumber day={day} today={shown.today}/>
    if @is_quiet { <small class="muted wide-only">"Quiet day"</small> }
    for job in @jobs key job.home {
      <span
        class="job"
        class.own={job.side == :own}
        title="{job.work.kind.title} {job.side.title}. {job.work.hours.title}."
      >
        <SideIcon side={job.side}/>
        <span><b>{job.home}</b><span class="wide-only">" {job.work.kind.title}"</span></span>
        if job.is_stopped { <small>"Stopped"</small> }
      </span>
    }
  </div>
}

view ComingUp(jobs: List<Job>) {
  <section id="coming">
    <h2>"Coming your way"</h2>
    if jobs.is_empty() {
      <p class="empty">"No neighbor has work coming in these weeks."</p>
    }
    <ul class="list">
      for job in jobs key "{job.day} {job.home}" {
        <li>
          <b class="date">{days.label(job.day)}</b>
          <div>
            "{job.work.kind.title} in {job.home}, {job.side.title}"
            <small>{job.work.details()}</small>
            if job.moved_from is some(old_day) {
              <small class="moved">"Moved from {days.label(old_day)}"</small>
            }
          </div>
        </li>
      }
    </ul>
  </section>
}
