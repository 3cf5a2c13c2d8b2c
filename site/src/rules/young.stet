// How an egg grows into a bee, which takes 21 days if she's fed on time.
import ./food { Food }

// The young grow in steps of this many hours.
pub const growth_hours = 4

pub const egg_hours = 3 * 24
pub const pupa_hours = 13 * 24
const digesting_hours = 30
const starving_hours = 7 * 24

// A larva needs these meals, in this order, before she's sealed in.
const menu: [Food; 4] = [:honey, :pollen, :honey, :honey]

pub type Meals = Int where 0 <= it < 4

// `hours` counts from when she was laid, hatched or last fed.
pub type Young = egg(hours: Size) | larva(meals: Meals, hours: Size) | pupa(hours: Size)

// The food that she's begging for, if any.
pub fn Young.craving(self) -> Food? {
  if self is :larva(meals, hours) and hours >= digesting_hours { menu[meals] } else { none }
}

pub fn Young.fed(self) -> Young {
  :larva(meals, _) = self else return self
  if meals + 1 < menu.size { :larva(meals + 1, 0) } else { :pupa(0) }
}

// Whether one more step will see her fully grown, or starved.
pub spec fn Young.is_due_to_leave(self) -> Bool {
  match self {
    :egg(_) => false
    :larva(_, unfed_hours) => unfed_hours + growth_hours >= 7 * 24
    :pupa(sealed_hours) => sealed_hours + growth_hours >= 13 * 24
  }
}

// What she is one step later. It's none once she has left her cell, either grown or starved.
pub fn Young.older(self) -> Young? {
  claim (result is none) == @is_due_to_leave()

  match self {
    :egg(hours) if hours < egg_hours - growth_hours => :egg(hours + growth_hours)
    :egg(_) => :larva(0, 0)
    :larva(meals, hours) if hours < starving_hours - growth_hours =>
      :larva(meals, hours + growth_hours)
    :pupa(hours) if hours < pupa_hours - growth_hours => :pupa(hours + growth_hours)
    :larva(_, _) | :pupa(_) => none
  }
}
