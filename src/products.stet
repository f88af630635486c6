// What the group buys.
import ./labels { Label }
import ./names { Name }

// One supplier's item. Its label is unknown until a buyer records the supplier's list.
pub data Product { name: Name, supplier: Name, label: Label }
