# A customer signs in and fills a basket.
    Client           Server            Store
      |                |                 |
      |---- login ---->|                 |
      |                |                 |
+- alt [password is right] --------------|-----+
|     |                |                 |     |
|     |<- - token - - -|                 |     |
|     |                |                 |     |
|  +- loop [for each item] --------------|--+  |
|  |  |    add item    |                 |  |  |
|  |  |--------------->|                 |  |  |
|  |  |                |--- reserve ---->|  |  |
|  |  |<- - added - - -|                 |  |  |
|  +--|----------------|-----------------|--+  |
|     |                |                 |     |
|  +- opt -------------|-----------------|--+  |
|  |  |-- rate shop ---|---------------->|  |  |
|  +--|----------------|-----------------|--+  |
|     |                |                 |     |
|     |---- logout --->|                 |     |
|     |                |                 |     |
+- else ---------------|-----------------|-----+
|     |<- - denied - - |                 |     |
+-----|----------------|-----------------|-----+
      |                |                 |
