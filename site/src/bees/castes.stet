// Which bee is which. The nurses are numbered first, then the foragers, and last the queen.
import ../rules/hive { worker_count }

pub table Caste | label: Str  | title: Str  | habit: Str {
  queen         | "the queen" | "The queen" | "lays near the young that are already there."
  forager       | "a forager" | "Foragers"  | "unload wherever they find room."
  nurse         | "a nurse"   | "Nurses"    | "take food from the nearest cell that has it."
}

pub const nurse_count = 140
pub const queen_id = worker_count
pub const bee_count = worker_count + 1

pub type BeeId = Int where 0 <= it < bee_count

pub fn caste_of(bee: BeeId) -> Caste {
  if bee < nurse_count { :nurse } else if bee < queen_id { :forager } else { :queen }
}

pub table first_of(caste: Caste) -> BeeId {
  :nurse   => 0
  :forager => nurse_count
  :queen   => queen_id
}
