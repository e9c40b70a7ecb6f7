textarea { min-height: 8rem; max-height: 16rem; overflow: auto; overflow-wrap: normal }
p { margin: 0 }
