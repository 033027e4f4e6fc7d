# Shopping cart pricer
A TCP server that prices carts under competing promotions, as SPEC.md describes.
