// A recipe, laid out to cook from. Its children are its heading, and a line is marked if `other`
// lacks it.
import ../../share/recipe { Recipe }

pub view RecipeCard(recipe: Recipe, other: Recipe? = none, children: view()) {
  <article class="card recipe">
    <div class="heading stack">children()</div>
    <div class="parts">
      <div>
        <h3 class="eyebrow">"Ingredients"</h3>
        <ul class="ingredients">
          <Items lines={recipe.ingredients} others={other?.ingredients}/>
        </ul>
      </div>
      <div class="method">
        <h3 class="eyebrow">"Method"</h3>
        <ol class="steps">
          <Items lines={recipe.steps} others={other?.steps}/>
        </ol>
      </div>
    </div>
  </article>
}

view Items(lines: List<Text>, others: List<Text>?) {
  for i, line in lines key i {
    <li>
      if others?.has(line) == false { <mark>{line}</mark> } else { {line} }
    </li>
  }
}
