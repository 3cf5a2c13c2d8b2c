// The title, and the three habits, each with a bee to watch doing it.
import icons { Icon }
import ../bees/castes { Caste }

pub view Habits(on.follow: Caste) {
  <h1>"Order in the Comb"</h1>
  <p>"Bees who each see a few cells sort thousands of them. Watch how:"</p>
  for caste in Caste.all {
    <button
      class="plain habit"
      aria-label="Follow {caste.label}"
      aria-description="{caste.title} {caste.habit}"
      on.click={on.follow(caste)}
    >
      <Icon name={icons.eye}/>
      <span><b>{caste.title}</b>" {caste.habit}"</span>
    </button>
  }
}
