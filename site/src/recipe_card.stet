// A recipe, laid out to cook from. Its children are its heading.
import ../../share/recipe { Recipe }

pub view RecipeCard(recipe: Recipe, children: view()) {
  <article class="card recipe">
    <div class="heading stack">children()</div>
    <div class="parts">
      <div>
        <h3 class="eyebrow">"Ingredients"</h3>
        <ul class="ingredients">
          for i, line in recipe.ingredients key i { <li>{line}</li> }
        </ul>
      </div>
      <div class="method">
        <h3 class="eyebrow">"Method"</h3>
        <ol class="steps">
          for i, line in recipe.steps key i { <li>{line}</li> }
        </ol>
      </div>
    </div>
  </article>
}
