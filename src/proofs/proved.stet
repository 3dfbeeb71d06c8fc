// A lemma for the law that protected content is hidden.

part of proved

proof fn children_have_same_views(a: Element<Tag>, b: Element<Tag>) {
  require look_alike(:element(a), :element(b)), not is_protected(a.tag)
  claim a.children.map(child => views.of_node(child, role_of))
    == b.children.map(child => views.of_node(child, role_of))

  prove every i in 0..a.children.size {
    views.of_node(a.children[i], role_of) == views.of_node(b.children[i], role_of)
  } by {
    if a.children[i] is :element(x) and b.children[i] is :element(y) and not is_protected(x.tag) {
      children_have_same_views(x, y)
    }
  }
}
