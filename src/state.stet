// The stored data, and the rules that every change to it has to pass.
import server/saved_state { Tx }
import server/store
import ./access { Duties }
import ./branches { Branch, Fryer }
import ./menus { Menu }
import ./products { Product }
import ./quotas
import ./rechecks
import ./recipes { Recipes, adds_no_loop, has_no_loops }
import ./saved_menus { MenuPulls, get_menu }
import ./substitutions { Substitutions }
import ./truth { live_swaps_are_unchanged, menus_are_sound }
import ./usage

pub const admin_role = 1

pub type State {
  pub staff: store.Table<Text, Duties> = store.Table(),  // by member
  pub branches: store.Table<Text, Branch> = store.Table(),
  pub products: store.Table<Text, Product> = store.Table(),
  pub usual_products: store.Table<Text, Text> = store.Table(),  // by ingredient
  pub substitutions: Substitutions = store.Table(),
  pub recipes: Recipes = store.Table(),
  pub fryers: store.Table<(Text, Text), Fryer> = store.Table(),  // by branch and id

  // By branch. A menu is made from both, so read and write them through saved_menus.stet.
  pub editions: store.Table<Text, Menu> = store.Table(),
  pub latest_pulls: store.Table<Text, MenuPulls> = store.Table(),
}

pub State is store.Tables {
  editions as "menus"
  latest_pulls as "pulls"
}

pub const database = saved_state.Database<State>.new()

// The library calls this, as that member, once their account is gone. Their work is the group's.
pub fn State.remove_member(edit self, edit tx: Tx, _member_id: Str) { @staff.remove(tx.user_id) }

pub State is saved_state.Stored {
  keeps_members = true

  fn add_to_change(before: State, edit after: State, edit tx: Tx) {
    // Refusing this change for want of room would leave false labels up, or lose a warning.
    if rechecks.after_change(before, edit after, tx.now) { tx.allow_when_full() }
  }

  fn rules(before: State, after: State, edit tx: Tx) {
    keep_duties(before, after, edit tx)
    guard_references(before, after, edit tx)

    // Only new and edited rows are looked at, so a substitution outlasts whatever named it.
    kept_substitutions = tx.keeps_rule(
      "only a known ingredient is substituted",
      after.substitutions.all_changes(
        before.substitutions,
        ((_, ingredient), _, now) => now is none or usage.knows(after, ingredient),
      ),
    )
    proved require kept_substitutions

    is_loop_free = adds_no_loop(before.recipes, after.recipes)
    tx.guard_rule(
      "no recipe contains itself",
      is_loop_free,
      message: "That recipe would contain itself.",
    )

    quotas.guard(before, after, edit tx)

    if not tx.skips_proof {
      proved require if menus_are_sound(before) { menus_are_sound(after) }
      proved require live_swaps_are_unchanged(before, after)

      // That guard refuses just the changes that would leave a loop anywhere.
      proved require if has_no_loops(before.recipes) { is_loop_free == has_no_loops(after.recipes) }
    }
  }
}

pub proof fn new_state_is_sound() {
  claim menus_are_sound(State {}) and has_no_loops(State {}.recipes)
}

inline fn keep_duties(before: State, after: State, edit tx: Tx) {
  // A new table won't compile until it's listed here.
  State {
    staff,
    branches,
    products,
    usual_products,
    substitutions,
    recipes,
    fryers,
    editions,
    latest_pulls,
  } = after

  is_admin = tx.role >= admin_role
  kept_staff = tx.keeps_rule(
    "only an admin gives duties",
    staff.all_changes(before.staff, (id, _, now) => is_admin or (id == tx.user_id and now is none)),
  )
  proved require kept_staff

  kept_branches = tx.keeps_rule(
    "only an admin opens or renames a branch",
    branches.all_changes(before.branches, (_, _, _) => is_admin),
  )
  proved require kept_branches

  is_buyer = access.may(before, tx.user_id, :buy)
  kept_buying = tx.keeps_rule(
    "only a buyer changes what is bought, though a substitution ends once it's over",
    products.all_changes(before.products, (_, _, _) => is_buyer)
      and usual_products.all_changes(before.usual_products, (_, _, _) => is_buyer)
      and substitutions.all_changes(before.substitutions, (_, was, now) => {
        is_buyer or (now is none and was is some(ended) and ended.is_over(tx.now))
      }),
  )
  proved require kept_buying

  is_chef = access.may(before, tx.user_id, :cook)
  kept_recipes = tx.keeps_rule(
    "only a chef changes recipes",
    recipes.all_changes(before.recipes, (_, _, _) => is_chef),
  )
  proved require kept_recipes

  kept_fryers = tx.keeps_rule(
    "only a branch's manager changes its fryers",
    fryers.all_changes(
      before.fryers,
      ((branch, _), _, _) => access.may(before, tx.user_id, :manage(branch)),
    ),
  )
  proved require kept_fryers

  kept_menus = tx.keeps_rule(
    "a menu only loses offers, until its branch's manager publishes another edition",
    editions.all_changes(before.editions, (at, _, _) => keeps_menu(before, after, at, tx.user_id))
      and latest_pulls.all_changes(
        before.latest_pulls,
        (at, _, _) => keeps_menu(before, after, at, tx.user_id),
      ),
  )
  proved require kept_menus
}

fn keeps_menu(before: State, after: State, branch: Str, user_id: Str) -> Bool {
  menu = get_menu(after, branch) else return not before.editions.has(branch)
  if get_menu(before, branch) is some(earlier) and menu.edition == earlier.edition {
    return menu.only_adds_pulls_to(earlier)
  }

  access.may(before, user_id, :manage(branch))
}

fn guard_references(before: State, after: State, edit tx: Tx) {
  State { products, usual_products, substitutions, recipes, fryers, .. } = after

  tx.guard_rule(
    "only a recorded product is bought",
    usual_products.all_new_values(before.usual_products, id => id, id => products.has(id))
      and substitutions.all_new_values(
        before.substitutions,
        it => it.product,
        id => products.has(id),
      ),
  )

  tx.guard_rule(
    "a product that's bought isn't deleted",
    products.all_changes(
      before.products,
      (id, _, now) => now is not none or not usage.buys(after, id),
    ),
    message: "That product is still bought for an ingredient.",
  )

  tx.guard_rule(
    "a recipe's inner recipes exist",
    recipes.all_new_values(
      before.recipes,
      recipe => recipe.inner_recipes(),
      ids => ids.all(id => recipes.has(id)),
    ),
  )

  tx.guard_rule(
    "a fryer's recipes exist",
    fryers.all_new_values(
      before.fryers,
      fryer => fryer.recipes,
      ids => ids.all(id => recipes.has(id)),
    ),
  )

  tx.guard_rule(
    "a recipe that's in use isn't deleted",
    recipes.all_changes(
      before.recipes,
      (id, _, now) => now is not none or not usage.cooks(after, id),
    ),
    message: "That recipe is still in use.",
  )
}
