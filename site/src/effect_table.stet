// Each change's average effect, as a number, a bar and a verdict.
import fields
import extra/data_table
import ../../src/evidence { Points, Verdict }
import ../../src/results { Finding }

data EffectRow { id: Int, name: Text, average: Points?, testers: Int, verdict: Verdict }

EffectRow is fields.Fields

pub view EffectTable(findings: List<Finding>) {
  live columns = [
    data_table.column("name", "Change", cell_class: "wrap"),
    data_table.column("bar", "Worse or better", cell_class: "wide-only", has_data: false),
    data_table.column("average", "Average effect", numeric: true),
    data_table.column("testers", "Testers"),
    data_table.column("verdict", "Verdict", cell_class: "card-top"),
  ]
  live rows = findings.map(finding => EffectRow {
    id: finding.id,
    name: finding.name,
    average: finding.effect.average,
    testers: finding.effect.testers,
    verdict: finding.effect.verdict,
  })

  live effects = data_table.table(@rows, row => "{row.id}", @columns)

  // The bars' scale is at least two points each way, so that a tiny effect doesn't look large.
  live reach = max(200, @rows.map(row => (row.average?.units else 0).abs()).max() else 0)

  <data_table.Table table={@effects} label="Effect of each change" class="effects">
    view cell(row, field) {
      match (field, row.average) {
        ("name", _) => <strong dir="auto">{row.name}</strong>
        ("bar", some(average)) => <Bar hundredths={average.units} reach={@reach}/>
        ("bar", none) => <span class="muted">"No cook completed a pair"</span>
        ("average", some(average)) => <span class="average">
          {signed("{average}", average.units)}
        </span>
        ("average", none) => "–"
        ("testers", _) => "{row.testers}"
        else => <VerdictBadge verdict={row.verdict}/>
      }
    }
  </data_table.Table>
}

view Bar(hundredths: Int, reach: Int) {
  <span class="track" aria-hidden="true">
    <span
      class="bar"
      class.worse={hundredths < 0}
      style.width="{50 * hundredths.abs() / reach}%"
    ></span>
  </span>
}

pub view VerdictBadge(verdict: Verdict) {
  match verdict {
    :helped => <span class="badge success">"Clearly helped"</span>
    :promising => <span class="badge success tentative">"May have helped"</span>
    :no_difference => <span class="badge">"No difference"</span>
    :doubtful => <span class="badge danger tentative">"May have hurt"</span>
    :hurt => <span class="badge danger">"Clearly hurt"</span>
    :untested => <span class="badge">"Untested"</span>
  }
}

// Gives the text of a number its plus sign, or a proper minus.
pub fn signed(text: Str, sign: Int) -> Text {
  if sign > 0 { "+{text}" } else { text.replace("-", "−") }
}
