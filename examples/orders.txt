   Client                      Shop                Pay
     |-- POST /orders/{id} ----->|                  |
  +- loop [each item] -----------|--+               |
  |  |-- add {item} to {id} ---->|  |               |
  |  |<-- added {item} ----------|  |               |
  +--|---------------------------|--+               |
     |                           |-- charge {id} -->|
     |                           |<- paid {id} {*} -|
