// A recipe, laid out to cook from. Its children are its heading, and the `marked` lines stand out.
import ../../share/recipe { Marks, Recipe }

pub view RecipeCard(recipe: Recipe, marked: Marks = Marks {}, children: view()) {
  <article class="card recipe">
    <div class="heading stack">children()</div>
    <div class="parts">
      <div>
        <h3 class="eyebrow">"Ingredients"</h3>
        <ul class="ingredients">
          <Items lines={recipe.ingredients} marked={marked.ingredients}/>
        </ul>
      </div>
      <div class="method">
        <h3 class="eyebrow">"Method"</h3>
        <ol class="steps">
          <Items lines={recipe.steps} marked={marked.steps}/>
        </ol>
      </div>
    </div>
  </article>
}

view Items(lines: List<Text>, marked: List<Int>) {
  for i, line in lines key i {
    <li dir="auto">
      if marked.has(i) { <mark>{line}</mark> } else { {line} }
    </li>
  }
}
