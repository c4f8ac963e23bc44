.no-village { align-content: start; border-style: dashed; break-inside: avoid }
.move { break-inside: avoid }
.move p { overflow-wrap: anywhere }
