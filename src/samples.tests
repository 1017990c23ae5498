// Drawings and logs that the tests of several subjects use.

pub const greeting = """
  A          B
  |--- hi -->|
  |<-- ok ---|
  """

pub const orders = """
     Client                          Shop                  Pay
       |                               |                    |
       |-- POST /orders/\{id} --------->|                    |
    +- loop [each item] ---------------|--+                 |
    |  |-- add \{item} to \{id} -------->|  |                 |
    |  |<-- added \{item} --------------|  |                 |
    +--|-------------------------------|--+                 |
       |                               |-- charge \{id} ---->|
    +- alt ----------------------------|--------------------|--+
    |  |                               |<-- paid \{id} ------|  |
    +- else ---------------------------|--------------------|--+
    |  |                               |<-- error \{*} ------|  |
    +--|-------------------------------|--------------------|--+
  """

// The files that README.md shows.
pub const shop: Str = embed "../examples/shop.txt"
pub const good_log: Str = embed "../examples/good.log"
pub const bad_log: Str = embed "../examples/bad.log"
pub const retried_log: Str = embed "../examples/retried.log"
pub const orders_example: Str = embed "../examples/orders.txt"
pub const orders_log: Str = embed "../examples/orders.log"
