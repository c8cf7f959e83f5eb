// Keeps the tasks in the order that they're due.
import json { Json }
import time
import ./letters { Reference, TaskId, TaskKind }
import ./state { State, Task }

const max_listed = 100

pub data TaskSummary is Json { task: TaskId, kind: TaskKind, due: time.Date, letters: Size }

// `total` counts every task, though only the first few are listed.
pub data Listing is Json { total: Size, tasks: List<TaskSummary> }

// Call this after a task gains or loses letters. One that has none left leaves the queue.
pub fn reschedule(edit state: State, id: TaskId) {
  claim state.tasks.differs_only_at((old state).tasks, id)
  claim every reference: Reference {
    if state.letters.row(reference) is some(letter) and letter.is_open_in(id) {
      state.tasks.row(id) is some(task) and task.due <= letter.due
    }
  }

  claim state.is_due_with_a_letter(id)

  match state.most_urgent_letter(id) {
    some(letter) => state.tasks.put(id, Task { kind: letter.stage.task_kind(), due: letter.due })
    none => state.tasks.remove(id)
  }
}

pub fn list(state: State) -> Listing {
  first = state.tasks.all_by(it => it.due).limit(max_listed).to_list()
  tasks = first.map(((id, task)) => TaskSummary {
    task: id,
    kind: task.kind,
    due: task.due,
    letters: state.letters.all_by(it => it.open).under(id).count(),
  })

  Listing { total: state.tasks.size(), tasks }
}
