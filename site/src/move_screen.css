.work-to-move { max-height: 11rem; overflow-y: auto }
