.work-to-move { max-height: 11rem; overflow-y: auto }
.earliest .row { --gap: .5rem 1rem; align-items: end }
.earliest label:has([type=checkbox]) { padding-block: .5rem }
