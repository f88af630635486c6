# Menus with traced allergens

An HTTP service that publishes restaurant menus with allergen labels derived through nested recipes.
