// The two sums that the publisher relies on, each written out as an equation.
import ../rules/mailing { PrintRun }

pub view Balance(bought: Int, fulfilled: Int, owed: Int) {
  <dl class="sum balance">
    <Term label="Issues bought" figure={bought}/>
    <Term label="Fulfilled" figure={fulfilled}/>
    <Term label="Owed" figure={owed}/>
  </dl>
}

pub view PrintRunSum(run: PrintRun) {
  <dl class="sum print-run">
    <Term label="Print run" figure={run.total()}/>
    <Term label="Readers" figure={run.readers}/>
    <Term label="Replacements" figure={run.replacements}/>
    <Term label="For sale" figure={run.for_sale}/>
    <Term label="Spares" figure={run.spares}/>
  </dl>
}

view Term(label: Str, figure: Int) {
  <div><dt>{label}</dt><dd>{figure.with_commas()}</dd></div>
}
