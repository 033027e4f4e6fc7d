import ./promotions { ListFile }

fn numbered(number: Int) -> Frozen<PromotionList> {
  Frozen.of(PromotionList.new(ListFile { version: "{number}", promotions: [] }))
}

type Event = call(due: u8) | new_list | sweep(time: u8)

test "a list is handed over once, when it's replaced and its calls are due" (events: List<Event>) {
  start = Clock.monotonic()
  var live = LiveList { current: Loan { list: numbered(0) } }
  var dues: List<List<u8>> = [[]], freed = List<Int>()  // `dues` has each list's calls.
  for event in events + [:sweep(255)] {
    newest = dues.size - 1
    match event {
      :call(due) => {
        expect live.lend(start + 1ms * due).version == "{newest}"
        dues[newest].push(due)
      }
      :new_list => {
        live.replace_with(numbered(newest + 1))
        dues.push([])
      }
      :sweep(time) => {
        unused = List
          .filled_by(newest, list => list)
          .filter(list => not freed.has(list) and dues[list].all(due => due <= time))
        var taken = List<Int>()
        while live.take_unused(start + 1ms * time) is some(list) {
          taken.push(list.version.to_int() else panic("it's numbered"))
        }

        expect taken.sorted() == unused
        freed.extend(taken)
      }
    }
  }
}
