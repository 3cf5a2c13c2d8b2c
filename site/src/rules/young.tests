test "an egg that's fed on time eats four meals, and leaves as a bee after 21 days" {
  var young = Young.egg(0), hours = growth_hours, meals = List<Food>()
  while young.older() is some(older) {
    young = older
    hours += growth_hours
    if young.craving() is some(meal) {
      meals.push(meal)
      young = young.fed()
    }
  }

  expect young is :pupa(_) and hours / 24 == 21
  expect meals == [:honey, :pollen, :honey, :honey]
}

test "a larva that's never fed starves a week after she hatches" {
  var young = Young.egg(0), hours = growth_hours
  while young.older() is some(older) {
    young = older
    hours += growth_hours
  }

  expect young is :larva(0, _) and hours == (3 + 7) * 24
}
