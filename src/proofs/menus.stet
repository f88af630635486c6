// Why two rechecks in one change still only add pulls to a menu.
part of menus

pub proof fn pulls_add_up(first: Menu, second: Menu, third: Menu) {
  require second.only_adds_pulls_to(first), third.only_adds_pulls_to(second)
  claim third.only_adds_pulls_to(first)
}
