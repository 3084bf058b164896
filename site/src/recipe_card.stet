// A recipe, laid out to cook from. Its children are its heading, and the `marked` lines stand out.
import ../../share/recipe { Recipe }

pub view RecipeCard(recipe: Recipe, marked: List<Text> = [], children: view()) {
  <article class="card recipe">
    <div class="heading stack">children()</div>
    <div class="parts">
      <div>
        <h3 class="eyebrow">"Ingredients"</h3>
        <ul class="ingredients">
          <Items lines={recipe.ingredients} marked={marked}/>
        </ul>
      </div>
      <div class="method">
        <h3 class="eyebrow">"Method"</h3>
        <ol class="steps">
          <Items lines={recipe.steps} marked={marked}/>
        </ol>
      </div>
    </div>
  </article>
}

view Items(lines: List<Text>, marked: List<Text>) {
  for i, line in lines key i {
    <li>
      if marked.has(line) { <mark>{line}</mark> } else { {line} }
    </li>
  }
}
