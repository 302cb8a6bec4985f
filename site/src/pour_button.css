#pour { gap: 0.75rem; touch-action: none; user-select: none; -webkit-user-select: none }
button.inviting.held { background: #fffaf0; box-shadow: 0 0 2rem rgb(255 236 190 / 0.5) }
