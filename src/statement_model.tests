// Checks generated variables, choices, loops and parts against a model. They run on level ground,
// so the stake's offset is the sum of the lanes that were drawn.
import ./helpers { model_branch, profile, stake_of }
import ./section { Side }

type Small = Int where 0 <= it <= 2
type Label = a | b
type Steps = List<Step> where it.size <= 4

type Step =
  | lane(Small)
  | add_to_width(Small)
  | call(Small, Small)
  | choose(Label, Steps, Steps)
  | repeat(Label, Small, Steps)
  | only(Side, Steps)

// Deeper blocks are left empty, which keeps a run within the limit on steps.
const max_nesting = 3

// The path is a letter, and then a digit for each block around these steps. It keeps names apart.
fn source_of(steps: [Step], path: Str) -> Text {
  var text = ""
  if path.size > max_nesting { return text }

  for i, step in steps {
    name = "{path}{i}"
    text.add(match step {
      :lane(extra) => "let {name} = width + {extra}\nlane out {name}\n"
      :add_to_width(extra) => "set width = width + {extra}\n"
      :call(first, second) => "lanes({first}, {second})\n"
      :choose(label, near, far) => """
        if distance < 3 as {label.name} \{ {source_of(near, name)} }
        else if distance < 9 as middle \{ {source_of(far, name)} }
        else as far \{ lane out 1 }

        """
      :repeat(label, times, body) => """
        let {name} = 0
        while {name} < {times} as {label.name} \{ set {name} = {name} + 1; {source_of(body, name)} }

        """
      :only(side, body) => "{side.name} \{ {source_of(body, name)} }\n"
    })
  }

  text
}

data Model { side: Side, distance: Int = 0, width: Int = 1, labels: List<Text> = [] }

fn Model.follow(edit self, steps: [Step], nesting: Int = 0) {
  if nesting >= max_nesting { return }

  for step in steps {
    match step {
      :lane(extra) => @distance += @width + extra
      :add_to_width(extra) => @width += extra
      :call(first, second) => @distance += 3 * first + second
      :choose(label, near, _) if @distance < 3 => @enter(label.name, near, nesting)
      :choose(_, _, far) if @distance < 9 => @enter("middle", far, nesting)
      :choose(_, _, _) => {
        @labels.push("far")
        @distance += 1
      }
      :repeat(label, times, body) => for _ in 0..times { @enter(label.name, body, nesting) }
      :only(side, body) => if side == @side { @follow(body, nesting + 1) }
    }
  }
}

fn Model.enter(edit self, label: Str, body: [Step], nesting: Int) {
  @labels.push(label)
  @follow(body, nesting + 1)
}

test "the stake and the branch match a model of the statements" (first: Steps, second: Steps) {
  source = """
    let width = 1
    part lanes(wide, narrow) \{ lane out 3 * wide; lane out narrow }
    center height 0
    {source_of(first, "x")}
    {source_of(second, "y")}
    """
  side: Side = each(:left, :right)
  var model = Model { side }
  model.follow(first)
  model.follow(second)

  staked = stake_of(source, profile([(-1_000_000, 0), (1_000_000, 0)]), side)
  expect staked.stake.offset == model.distance * 1_000_000 * (if side is :left { -1 } else { 1 })
  expect staked.branch.text() == model_branch(model.labels)
}
