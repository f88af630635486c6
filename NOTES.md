# Notes

## Open questions
SPEC.md leaves these open. Each has the answer that the program gives today.

- **Which allergens?** The 14 that UK and EU menus have to declare.
- **Is a label false when it overstates?** No. A change that only removes an allergen leaves the dish
  on the menu with its published label, since the old stock may still be in the kitchen.
- **Does a recipe have a draft beside its live version?** No. A recipe is a draft until a menu has
  it, and an edit counts at once, so it can pull dishes. To try out a change, save it under a new id.
- **What if a change makes only a swap's label false?** That swap is pulled, and the dish stays.
- **Can a diner combine swaps?** Each swap is labelled alone. One swap may change several parts.
- **One restaurant group, or many?** One for each server.

## Rules that must always hold
1. If the menu says that a dish or a swap is free of an allergen, then nothing in it has that
   allergen at that branch, however deep the recipes go, and nor does anything that shares its oil.
2. If anything in a dish has unknown allergens, I'm never told that it's free of one.
3. When a change adds an allergen to a dish, the dish leaves that branch's menu at once, and stays
   off until a manager publishes the menu again. Other dishes and other branches stay as they are.
4. When I filter the menu, I'm only offered what is free of everything that I named.
5. No recipe contains itself.
6. Only chefs change recipes, only buyers change what is bought, and only a branch's managers change
   its fryers and publish its menu. Diners see only live menus.
7. A change that was acknowledged is never lost, and nor are the pulls that it caused.

## Other rules
