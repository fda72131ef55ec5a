# Shelf Label Pusher

A server that keeps a price schedule for every product, and pushes prices to a store's shelf labels.
