// What the page remembers between visits.
import json { Json }
import storage

data Memory { best: Int = 0, is_muted: Bool = false }
Memory is Json

live memory = storage.slot("basket-star", Memory {})

// The most morsels eaten in one night.
pub live best = @memory.value.best
pub live is_muted = @memory.value.is_muted

// Returns true if this beats every night before it.
pub fn record_night(eaten: Int) -> Bool {
  @memory.change(it => {
    is_best = eaten > it.best
    if is_best { it.best = eaten }
    is_best
  })
}

pub fn set_muted(wants_quiet: Bool) { @memory.change(it => it.is_muted = wants_quiet) }
