// The plans that units have yet to carry out.
import fields
import locale
import time
import extra/data_table { DataTable, FilterOption, Query, column }
import ../../share/numbering { lesson_code, lesson_names }
import ../../share/spelling { SearchWord }
import ../../share/standing { Standing }
import ../../src/actions { ListedPlan }
import ./labels { StandingBadge }
import ./layout { Shell }

// A plan, with the values that the table sorts, searches and filters by.
pub data PlanRow {
  number: Int,
  unit_id: Text,
  lesson: Text,
  found_words: Text,
  unit: Text,
  responsible: Text,
  target: time.Date,
  standing: Standing,
  deadline: time.Date,
  is_overdue: Bool,
}

pub PlanRow is fields.Fields

// The table's own search doesn't know our spellings. So the row carries those of the searched words
// that are in its lesson's number or title, as the board would find them.
fn row_for(plan: ListedPlan, searched: [Text]) -> PlanRow {
  names = lesson_names(plan.number, plan.title)
  PlanRow {
    number: plan.number,
    unit_id: plan.unit.unit_id,
    lesson: "{lesson_code(plan.number)} {plan.title}",
    found_words: searched.filter(typed => names.has(SearchWord(typed))).join(" "),
    unit: plan.unit.name,
    responsible: plan.responsible,
    target: plan.target,
    standing: plan.unit.standing,
    deadline: plan.unit.deadline,
    is_overdue: plan.unit.is_overdue,
  }
}

view ActionsScreen() at "/actions" in Shell {
  live plans = await Server.actions.list()
  live columns = [
    column("lesson", "Lesson", cell_class: "wraps", also_shows: ["found_words"]),
    column("unit", "Unit", filter: true),
    column("responsible", "Responsible", cell_class: "wraps"),
    column("target", "Target"),
    column(
      "standing",
      "Standing",
      filter: true,
      options: [Standing.to_be_checked, Standing.plan_agreed, Standing.sent_back].map(
        it => FilterOption { value: it.name, label: it.label }
      ),
    ),
    column("deadline", "Deadline"),
  ]
  var query = Query {}
  live searched = @query.search_words()
  live rows = @plans.map(plan => row_for(plan, @searched))
  live table = data_table.table(
    @rows,
    row => "{row.number} {row.unit_id}",
    @columns,
    @query,
    on.query: @query = value,
  )

  <title>"Actions"</title>
  <main class="flow">
    <hgroup>
      <h1>"Actions"</h1>
      <p>
        "The changes that units have planned. A target becomes the deadline once it's accepted."
      </p>
    </hgroup>
    <DataTable table={@table} label="Plans" empty="There are no plans to follow.">
      view cell(row, field) {
        match field {
          "lesson" => <a class="row-link" href="/lessons/{row.number}#unit-{row.unit_id}">
            {row.lesson}
          </a>
          "standing" => <StandingBadge standing={row.standing}/>
          "target" => <time>{locale.date(row.target)}</time>
          "deadline" => <span>
            <time>{locale.date(row.deadline)}</time>
            if row.is_overdue { " " <span class="pill stage-overdue">"Overdue"</span> }
          </span>
          else => <bdi>{@table.cell_text(row, field)}</bdi>
        }
      }
    </DataTable>
  </main>
}
