// A branch of the restaurant group.
import ./names { Name }

pub data Branch { name: Name }
