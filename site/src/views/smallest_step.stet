import ../notebook
import ../rules/stretch { Percent }

const choices: List<Percent> = [1, 2, 3, 5, 10, 20]

pub view SmallestStep() {
  <label class="inline-field">
    "Smallest step"
    <select value={notebook.smallest_step} on.change={notebook.set_smallest_step(value)}>
      for percent in choices { <option value="{percent}">"{percent}%"</option> }
    </select>
  </label>
}
