// The tests in this folder draw trees of many shapes, and judge the table as a reader would. This
// file draws them, and works out what's in them with none of the program's code.

pub type Node = List<Text>
pub type Tenths = Int where -9 <= it <= 9

// An item, with its contribution in each of two months.
pub data Leaf { path: Node, tenths: [Tenths; 2] }

pub const large_tenths = 5

// Each step hangs an item `depth` levels down an earlier item's path, under up to three new names.
pub data Step { beside: u8, depth: u8, names: Names, tenths: [Tenths; 2] }
pub type Names = List<Name> where 1 <= it.size <= 3
pub type Steps = List<Step> where 1 <= it.size <= 16

// There are few names, so that they recur. The later ones could pass for something else.
pub table Name | text: Text {
  food         | "Food"
  home         | "Home"
  gas          | "Gas"
  rent         | "Rent"
  other        | "Other"
  everything   | "All items"
  catch_all    | "All other items"
  leftover     | "Rest of Food"
  two_names    | "Gas; Rent"
  quoted       | `"All items"`
}

pub fn goods_of(steps: [Step]) -> List<Leaf> {
  var goods = List<Leaf>()
  for step in steps {
    var path = step.names.map(name => name.text)
    if not goods.is_empty() {
      neighbor = goods[Int(step.beside) % goods.size].path
      path = neighbor[..Int(step.depth) % neighbor.size] + path
    }

    // A basket is refused if an item is also a parent, so such a step is left out.
    good = Leaf { path, tenths: step.tenths }
    if below(path, goods).is_empty() and goods.all(other => below(other.path, [good]).is_empty()) {
      goods.push(good)
    }
  }

  goods
}

// In the basket's order, with parents first.
pub fn nodes_of(goods: [Leaf]) -> List<Node> {
  var nodes = List<Node>()
  for good in goods {
    for depth in 1..=good.path.size { nodes.push_unique(good.path[..depth]) }
  }

  nodes
}

pub fn below(node: Node, goods: [Leaf]) -> List<Leaf> {
  goods.filter(good => good.path.first_items(node.size) == node)
}

pub fn movement(goods: [Leaf], month: Int) -> Int { goods.sum(good => Int(good.tenths[month])) }

// For each month, how much the node's part of the group moves, and how much the rest does.
pub fn sides(node: Node, group: [Leaf]) -> List<(Int, Int)> {
  List.filled_by(2, month => {
    inside = movement(below(node, group), month)
    (inside, movement(group, month) - inside)
  })
}

pub fn cancels(node: Node, group: [Leaf]) -> Bool {
  sides(node, group).any(((a, b)) => max(a, b) >= large_tenths and min(a, b) <= -large_tenths)
}

pub fn hides_something(group: [Leaf]) -> Bool { nodes_of(group).any(node => cancels(node, group)) }

// In whole points, with a half away from zero.
pub fn rounded_headline(goods: [Leaf], month: Int) -> Int {
  total = movement(goods, month)
  total.sign() * ((total.abs() + 5) / 10)
}

// Rounds tenths down to whole points, and then raises those that lost most until they meet `total`.
pub fn rounded_to(total: Int, tenths: [Int]) -> List<Int> {
  var figures = tenths.map(amount => amount.floor_div(10))
  by_loss = List.filled_by(tenths.size, at => at).sorted_by(at => -tenths[at].floor_mod(10))
  for at in by_loss[..total - figures.sum()] { figures[at] += 1 }
  figures
}
