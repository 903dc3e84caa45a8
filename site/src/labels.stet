// How lessons, dates and standings are written, wherever they appear.
import icons { Icon }
import locale
import time
import ../../share/plant_time
import ../../share/severity { Severity }
import ../../share/standing { Stage, Standing }
import ../../src/progress { Progress }

pub view When(moment: Moment) {
  <time>{locale.date_time(moment, zone: plant_time.zone)}</time>
}

pub view SeverityBadge(severity: Severity) {
  <span class="severity severity-{severity.name}">{severity.label}</span>
}

pub view StageBadge(stage: Stage) { <span class="pill stage-{stage.name}">{stage.label}</span> }

// Each standing has a shape as well as a color, for those who can't tell the colors apart.
pub view StandingIcon(standing: Standing) {
  match standing {
    :unanswered => <Icon name={icons.circle_dashed}/>
    :sent_back => <Icon name={icons.undo_2}/>
    :awaiting => <Icon name={icons.hourglass}/>
    :challenged => <Icon name={icons.flag}/>
    :to_be_checked => <Icon name={icons.search}/>
    :plan_agreed => <Icon name={icons.calendar_clock}/>
    :changed => <Icon name={icons.wrench}/>
    :verified => <Icon name={icons.shield_check}/>
    :endorsed => <Icon name={icons.check_check}/>
    :not_equipped => <Icon name={icons.check}/>
  }
}

pub view StandingBadge(standing: Standing) {
  <span class="pill standing-{standing.name}">
    <StandingIcon standing={standing}/>{standing.label}
  </span>
}

pub fn equipment_text(tagged_names: [Text]) -> Text {
  if tagged_names.is_empty() { return "Has none of the tagged equipment" }
  "Has the tagged equipment: {tagged_names.join(", ")}"
}

pub fn settled_text(progress: Progress) -> Text {
  settled = progress.statuses.count(status => status.standing.is_settled)
  "{settled} of {progress.statuses.size.with_noun("unit", "units")} settled"
}

pub fn due_text(progress: Progress) -> Text {
  deadline_text(progress.due, progress.days_left, progress.stage is :overdue)
}

pub fn deadline_text(deadline: time.Date, days_left: Int, is_overdue: Bool) -> Text {
  match days_left {
    0 => "Due today"
    1 => "Due tomorrow"
    days if is_overdue => "{days.abs().with_noun("day", "days")} overdue"
    else => "Due {locale.date(deadline)}"
  }
}

// Says why someone isn't offered a button that they might expect.
pub view Barred(reason: Text?) {
  if reason is some(text) { <p class="alert barred">{text}</p> }
}
