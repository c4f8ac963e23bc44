.report-line { display: grid; grid-template-columns: 1fr 6rem; align-items: center; gap: 0.25rem 1rem }
.report-line > :global(.field-error) { grid-column: 1 / -1 }
.report-line small { display: block }
.report-line input { width: 100%; text-align: end }
