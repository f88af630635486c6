# Notes

## Rules that must always hold
1. If the menu says that a dish or a swap is free of an allergen, then nothing in it has that
   allergen at that branch, however deep the recipes go, and nor does anything that shares its oil.
2. If anything in a dish has unknown allergens, I'm never told that it's free of one.
3. When a change adds an allergen to a dish, the dish leaves that branch's menu at once, and stays
   off until a manager publishes it again, alone or with the whole menu. Other dishes and other
   branches stay as they are.
4. When I filter the menu, I'm only offered what is free of everything that I named.
5. No recipe contains itself.
6. Only chefs change recipes, only buyers change what is bought, and only a branch's managers change
   its fryers and publish or amend its menu. Diners see only live menus. A substitution that ends at
   the time that a buyer set counts as that buyer's change.
7. A change that was acknowledged is never lost, and nor are the pulls that it caused.
8. A substitution for an ingredient that nothing names is refused, and one that could change any
   label is never refused for that reason.
9. A live swap removes and adds just what it did when it was published. Nothing else whose label is
   true is pulled.
10. An amendment puts live only labels that its manager sent and that are exactly right at that
    moment. If it's refused, it changes nothing.
11. An amendment leaves every dish that it doesn't name just as it was, pulled or live.
12. Every pull on a menu is in the list of pulls, and sending back an entry's proposal succeeds if
    nothing has changed since, and no substitution has ended.
13. A substitution ends by itself at the `until` that it was last saved with, and at no other time.
    It never counts after that, whatever restarts come between.
14. Within the quotas and the memory that README.md asks for, other people's requests never get a
    recall refused for want of memory.
15. Once a start has created an admin, no earlier admin can sign in or change anything.
16. `drops` names every warning that a proposal has lost or weakened since its dish was published,
    and no other.

## Other rules
### Recipes and fryers
- A recipe is a draft until a menu has it, and an edit counts at once, so it can pull dishes. To try
  out a change, save it under a new id.
- A swap may change several parts. It has to change something, remove only the recipe's own parts,
  and leave something to serve. More or less of a part is a change, but putting back just what was
  removed isn't.
- Only a dish's own swaps are offered, and not those of the recipes inside it. Each is labelled
  alone, so a diner can't combine them.
- A fryer holds traces of every recipe that it lists and of what their swaps add, on the menu or not.
  A recipe that it lists counts as fried there even if `is_fried` is false.
- A dish or a swap with a fried part that no fryer at the branch lists can't be published (409), and
  is pulled if it's live. Its label is unknown.
- A product or a recipe can't be deleted while anything names it (409). A branch can't be deleted.

### Menus and pulls
- A branch's menu is 404 until it's first published, and it has no pulls. Publishing no dishes
  empties it.
- A dish keeps the names and labels that it was last published with, until it's published again. So a
  change that only removes an allergen leaves the warning, since the old stock or oil may still be in
  the kitchen. A trace explains today's label, and shows no source for such a warning.
- A pulled dish takes its swaps with it. A swap is pulled alone if only its label is false, or the
  chef drops it or rewrites it.
- A swap is rewritten if its `remove` or its `add` has more or fewer helpings of any part, even if
  the plate ends up the same. A new name or order, or an edit inside a recipe that it adds, isn't a
  rewrite.
- An amendment gets a new edition and `published_at` even if it leaves the dishes the same.
- A dish that stays in the list of pulls is on just one page of it, whatever is amended meanwhile. A
  `from` that isn't one of that list's gets the first page, and an empty `?branch=` keeps every
  branch.

### Substitutions
- A substitution stays until it ends, and can be listed and deleted, even if nothing names its
  ingredient any more.
- An `until` is an RFC 3339 time in UTC, so any offset but `Z` or zero gets 400, and a null is the
  same as leaving it out. It's rounded down to the millisecond, and goes by the server's clock.
- An ending is a change like any other, so rule 3 holds, also where there's no usual product. Its
  pulls have the `until` as their `at`, and the substitution as their cause. If several end before
  the first is saved, a pull is put down to the first that made its label false, with ties going by
  ingredient, and its `actual` is the label with all of them over. Neither substituting again nor
  setting the clock back undoes an ending that was saved, or its pulls.

### Requests
- Anyone can sign up, and can then do no more than a diner. The admin too needs duties to work on
  menus. Chefs and buyers work for the whole group, and all staff can read every branch.
- If two people save the same thing, the later one wins.
- A request for a menu, a label, a trace or the list of pulls gets 400 if it has an unknown allergen
  or parameter, so a typo can't turn a filter off or drop a swap.
- A substitution is checked for who is asking, its branch, its ingredient, its product and then its
  `until`.
- A change to a recipe, a fryer or a menu gets 403 ahead of any 400 if its sender lacks the duty.
  Someone with no duty at all gets it at once, even for a repeat of a request that once succeeded.
- An amendment is checked for staff (403), its branch (404), that branch's manager (403), a
  publication (404), each 400, `no_fryer` and then `label_changed`. Within either 409, `field` is the
  first such dish or swap that was sent.

### Limits
- Quotas (409): 100 branches, 20,000 products, 10,000 usual products, 2,000 recipes, and at each
  branch 500 substitutions and 10 fryers.
- Sizes (400): a name has 200 bytes, a recipe 50 parts and 10 swaps, a fryer 100 recipes and a menu
  300 dishes. A swap removes up to 10 parts and adds up to 10. An amendment names at least one dish.
- A recall doesn't get past a limit. If memory is nearly full, a new product is refused, and so is a
  change whose recheck doesn't fit (507 or 503). The dishes stay up until it's saved, or a manager
  publishes without them.
- Costly requests take turns, so that a buyer's change doesn't wait for them all, and one that has
  waited 25 s for its turn gets 503.
  - Changes to recipes, fryers and menus share one queue. One gets 503 at once if those that are
    waiting already hold 32 MB. Each counts as at least 256 KB, so at most 128 wait.
  - Labels, traces and lists of pulls share another. Within the quotas, a read that gets its turn is
    answered, even on a machine that's a few times slower.
  - A read that an ending affects, even a diner's, waits for it to be saved, until 10 s after the
    `until`. If it can't be saved, as on a full disk, such reads take turns too, and are answered as
    if it had been.
- The server keeps 2 connections for each MB of its memory, and past that closes idle or slow ones.
  Once over half of them are waiting for answers, a request may get 503 at once. Bodies and replies
  of over 64 KB share an eighth of the memory. Past that, a body waits and a read gets 503.
