// The promotion list that's in effect. A list never changes: a new one replaces it, and older calls
// go on using the old one.
//
// Whoever lets go of a list last has to free it, and a large one takes longer than many deadlines.
// So a replaced list is kept here until its calls are over, and then freed on a core of its own.
import cores
import io
import json
import settings
import tasks
import ./desk { Desk, closing }
import ./promotions { ListFile, PromotionList }

const check_interval = 1s
const time_to_let_go = 1s  // how long a busy core may hold a call after it's due

pub locked port Promotions = LiveList { lend, replace_with, take_unused }

// A list, and when the last call that it was lent to is due.
type Loan { list: Frozen<PromotionList>, until: MonotonicTime = MonotonicTime.distant_past() }

pub type LiveList { current: Loan, replaced: List<Loan> = [] }

pub fn open(file: Path) -> LiveList { LiveList { current: Loan { list: load(file) } } }

// Returns the list that's in effect, for a call that's due at that time.
pub fn LiveList.lend(edit self, due: MonotonicTime) -> Frozen<PromotionList> {
  @current.until = max(@current.until, due)
  @current.list
}

pub fn LiveList.replace_with(edit self, take list: Frozen<PromotionList>) {
  @replaced.push(replace(edit @current, Loan { list }))
}

// Hands over a replaced list whose calls were all due by `time`, to be freed outside the lock.
pub fn LiveList.take_unused(edit self, time: MonotonicTime) -> Frozen<PromotionList>? {
  @replaced.swap_remove(try @replaced.find_where(loan => loan.until <= time)).list
}

// Frees the lists that are no longer needed, until the desk closes.
pub fn free_replaced() {
  while not closing.wait_until(check_interval, () => Desk.is_closed()) and tasks.may_wait() {
    while Promotions.take_unused(Clock.monotonic() - time_to_let_go) is not none {}
  }
}

// Takes up the file's changes until it's canceled. A bad list is logged, and the last one stays.
pub fn follow(file: Path) {
  settings.on_reload([file], check_interval, _ => load(file), list => Promotions.replace_with(list))
}

// A large list takes a while to parse, so that's done on another thread while replies go out.
fn load(file: Path) -> Frozen<PromotionList> {
  contents = io.read(file)
  list = cores.compute(
    () => Frozen.of(PromotionList.new(json.decode_strict<ListFile>(contents)))
  ) catch e {
    fail settings.invalid("--promotions", "{e}")
  }

  list else fail settings.invalid("--promotions", "reading it was interrupted")
}
