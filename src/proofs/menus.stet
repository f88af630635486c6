// Why two rechecks in one change leave a menu the same but for its pulls.
part of menus

pub proof fn pulls_add_up(first: Menu, second: Menu, third: Menu) {
  require second.is_same_but_for_pulls(first), third.is_same_but_for_pulls(second)
  claim third.is_same_but_for_pulls(first)
}
