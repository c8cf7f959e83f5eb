// A work queue that bundles campaign letters. README.md describes its protocol.
import cli
import net
import system
import tasks
import server/listener
import server/saved_state
import server/saved_state_disk
import ./office { AnswerDays, HandoutLetters, Office, Threshold }
import ./staff { Staff }
import ./state { database }
import ./talk
import ./upgrade

// A work queue that bundles campaign letters.
data Options is cli.Cli {
  listen: net.Address,  // where clients connect
  data: cli.File?,  // the folder that holds the queue (data by default)
  answer_days: AnswerDays = 30,  // how long after it was received a letter is due
  threshold: Threshold = 12,  // how many words a letter may add without individual review
  lease: Duration = 1h,  // how long a drafter has a task to themselves
  handout_letters: HandoutLetters = 10_000,  // the most letters in one handout
}

fn run_listener(address: net.Address, people: Staff, office: Office) {
  has_listened = listener.serve(
    address.host,
    address.port,
    talk.options,
    port => Console.line("listening on {address.line_with_port(port)}"),
    connection => talk.handle_connection(edit connection, people, office),
    talk.send_goodbye,
  )
  if not has_listened { tasks.quit(1) }
}

fn main() {
  system.private_file_modes()  // so that this machine's other users can't read the letters
  options = cli.read<Options>("letter-queue")
  if not (1s <= options.lease <= 720h) {
    fail cli.invalid("letter-queue", "--lease must be from 1s to 720h")
  }

  office = Office {
    answer_days: options.answer_days,
    threshold: options.threshold,
    lease: options.lease,
    handout_letters: options.handout_letters,
  }

  people = staff.from_env()
  folder: Path = options.data?.path() else "data"
  with saved_state.Store = saved_state_disk.open_in(database, folder) {
    upgrade.refresh_sketches()
    database.upkeep().run(() => run_listener(options.listen, people, office))
  }
}
