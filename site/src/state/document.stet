// The plan that's open.
import ../rules/example

pub live plan = example.shampoo_line()
