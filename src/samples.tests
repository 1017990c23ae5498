// Drawings and logs that the tests of several subjects use.

pub const greeting = """
  A          B
  |--- hi -->|
  |<-- ok ---|
  """

pub const orders = """
     Client                          Shop                  Pay
       |                               |                    |
       |-- POST /orders/\{id} --------->|                    |
    +- loop [each item] ---------------|--+                 |
    |  |-- add \{item} to \{id} -------->|  |                 |
    |  |<-- added \{item} --------------|  |                 |
    +--|-------------------------------|--+                 |
       |                               |-- charge \{id} ---->|
    +- alt ----------------------------|--------------------|--+
    |  |                               |<-- paid \{id} ------|  |
    +- else ---------------------------|--------------------|--+
    |  |                               |<-- error \{*} ------|  |
    +--|-------------------------------|--------------------|--+
  """

// Two participants, on lines 1 and 2.
pub const header = "    A         B\n    |         |\n"

// A frame on lines 3 to 6, with `row` on line 4.
pub fn framed(keyword: Str, row: Str) -> Text {
  "+- {keyword.pad_end(4)} ----------+\n{row}\n|   |         |   |\n+-----------------+"
}

// The files that README.md shows.
pub const shop: Str = embed "../examples/shop.txt"
pub const good_log: Str = embed "../examples/good.log"
pub const bad_log: Str = embed "../examples/bad.log"
pub const retried_log: Str = embed "../examples/retried.log"
pub const orders_example: Str = embed "../examples/orders.txt"
pub const orders_log: Str = embed "../examples/orders.log"
