// A sight's lessons in words, which is also where one is undone.
import fields
import icons { Icon }
import locale
import time { Date }
import extra/data_table { DataTable }
import widgets/dialog
import ../../share/isolation { isolated }
import ../../src/lessons
import ../../src/lineage { Link }

data LessonRow { id: Text, learner: Text, teacher: Text, steps: Int, night: Date }

LessonRow is fields.Fields

fn LessonRow.new(link: Link) -> LessonRow {
  LessonRow {
    id: link.learner_id,
    learner: if link.is_here { link.learner } else { "{isolated(link.learner)} (has left)" },
    teacher: link.teacher,
    steps: link.steps,
    night: link.night,
  }
}

pub view LessonTable(sight_id: Text, links: List<Link>) {
  live columns = [
    data_table.column("learner", "Learner", cell_class: "wrap"),
    data_table.column("teacher", "Shown by", cell_class: "wrap"),
    data_table.column("night", "Night"),
    data_table.column("steps", "Lessons from the guide"),
    data_table.actions_column("Undo"),
  ]
  live table = data_table.table(
    links.map(it => LessonRow(it)),
    row => row.id,
    @columns,
    default_sort: "-night",
  )

  <DataTable table={@table} label="Lessons">
    view cell(row, field) {
      if field == "night" {
        {locale.date(row.night)}
      } else if field != "actions" {
        "{@table.cell_text(row, field)}"
      } else if links.first_where(it => it.learner_id == row.id and it.may_undo) is some(link) {
        <UndoButton sight_id={sight_id} link={link}/>
      }
    }
  </DataTable>
}

view UndoButton(sight_id: Text, link: Link) {
  <button
    class="ghost icon"
    aria-label="Undo {link.learner}'s lesson"
    data-tip="Undo"
    on.click={
      (learner_id, teacher_id) = (link.learner_id, link.teacher_id)
      question = "Undo {isolated(link.learner)}'s lesson from {isolated(link.teacher)}?"
      if await dialog.confirm(question, accept: "Undo it", is_destructive: true) {
        await Server.lessons.undo(sight_id, learner_id, teacher_id)
      }
    }
  >
    <Icon name={icons.undo_2}/>
  </button>
}
