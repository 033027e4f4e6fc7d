// The promotion list that's in effect. A list never changes: a new one replaces it, and a call that
// holds the old one keeps it alive.
import cores
import io
import json
import settings
import ./promotions { ListFile, PromotionList }

const check_interval = 1s

pub locked port Promotions = LiveList { current, replace_with }

pub type LiveList { list: Frozen<PromotionList> }

pub fn LiveList.current(self) -> Frozen<PromotionList> { @list }

pub fn LiveList.replace_with(edit self, take list: Frozen<PromotionList>) { @list = list }

pub fn open(file: Path) -> LiveList { LiveList { list: load(file) } }

// Takes up the file's changes until it's canceled. A bad list is logged, and the last one stays.
pub fn follow(file: Path) {
  settings.on_reload([file], check_interval, _ => load(file), list => Promotions.replace_with(list))
}

// A large list takes a while to parse, so that's done on another thread while replies go out.
fn load(file: Path) -> Frozen<PromotionList> {
  contents = io.read(file)
  list = cores.compute(
    () => Frozen.of(PromotionList.new(json.decode_strict<ListFile>(contents)))
  ) catch e {
    fail settings.invalid("--promotions", "{e}")
  }

  list else fail settings.invalid("--promotions", "reading it was interrupted")
}
