// How far an open trial has come, and so what closing it now would cost. The page warns the writer
// of that, and the server holds her closing to it.

pub data ChangeProgress { key id: Int, name: Text, brought: Int, dealt: Int, completed: Int }
pub data CookProgress { name: Text, rated: Int }

// How many cooks haven't finished, and the ids of the changes that would be untested.
pub data Loss { unfinished: Int, untested: List<Int> }

pub fn Loss.new(changes: [ChangeProgress], cooks: [CookProgress]) -> Loss {
  Loss {
    unfinished: count_unfinished(cooks),
    untested: changes.filter(it => it.brought + it.completed == 0).map(it => it.id),
  }
}

pub fn count_unfinished(cooks: [CookProgress]) -> Int { cooks.count(cook => cook.rated < 2) }

// A cook who has finished since the warning is no reason to stop.
pub fn Loss.covers(self, actual: Loss) -> Bool {
  actual.unfinished <= @unfinished and actual.untested.all(id => @untested.has(id))
}
