image,python
staff,3.12.3
cart-b,3.10.12
cart-a,3.9.2
library,3.6.9
