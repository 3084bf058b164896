// A finished plan, for a new writer to look at and make her own.
import ../share/plan { Change, Line, Plan }

pub const brown_butter = 1
pub const chill = 2
pub const walnuts = 3

pub fn example() -> Plan {
  Plan {
    title: "Chocolate chip cookies",
    introduction: "My weeknight cookie is good, but is it worth more trouble? Each batch makes about 12. Taste them an hour out of the oven.",
    changes: [
      Change { id: brown_butter, name: "Brown the butter" },
      Change { id: chill, name: "Chill the dough", warning: "Needs a night in the fridge" },
      Change { id: walnuts, name: "Add walnuts", warning: "Contains tree nuts" },
    ],
    ingredients: ingredients(),
    steps: steps(),
  }
}

fn ingredients() -> List<Line> {
  [
    Line { id: 1, usual: "115 g unsalted butter" },
    Line { id: 2, usual: "150 g light brown sugar" },
    Line { id: 3, usual: "1 egg" },
    Line { id: 4, usual: "170 g plain flour" },
    Line { id: 5, usual: "½ tsp each of baking soda and salt" },
    Line { id: 6, usual: "140 g dark chocolate, chopped" },
    Line { id: 7, usual: "", change_id: walnuts, changed: "60 g walnuts, chopped" },
  ]
}

fn steps() -> List<Line> {
  [
    Line {
      id: 8,
      usual: "Melt the butter over a low heat, and let it cool for 10 minutes.",
      change_id: brown_butter,
      changed: "Cook the butter over a medium heat until it's deep amber, and let it cool for 10 minutes.",
    },
    Line { id: 9, usual: "Whisk in the sugar and the egg until glossy." },
    Line { id: 10, usual: "Stir in the flour, soda and salt, and then the chocolate." },
    Line { id: 11, usual: "", change_id: walnuts, changed: "Fold in the walnuts." },
    Line {
      id: 12,
      usual: "Rest the dough on the counter for 15 minutes.",
      change_id: chill,
      changed: "Rest the dough in the fridge for 24 hours.",
    },
    Line { id: 13, usual: "Roll into 12 balls, and bake at 180 °C (350 °F) for 11 minutes." },
  ]
}
