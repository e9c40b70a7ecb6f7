.sheet-form { max-width: none }
textarea { min-height: 8rem; max-height: 16rem; overflow: auto; overflow-wrap: normal }
#unread ul { margin: 0; padding: 0; list-style: none; overflow-wrap: anywhere }
