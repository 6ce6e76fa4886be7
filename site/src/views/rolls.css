.standing { cursor: pointer }
.roll { transition: translate 0.15s }
.standing:hover .roll { translate: 0 -8px }
