.work-to-move { max-width: none; max-height: 11rem; overflow-y: auto }
.earliest { --gap: .5rem 1rem; align-items: end; padding-block: .5rem }
.earliest > label { padding-block: .4rem }
