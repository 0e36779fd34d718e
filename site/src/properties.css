#properties dl { display: block; columns: 15rem; column-gap: 2rem; line-height: 1.9 }
#properties dl > div { align-items: baseline; break-inside: avoid }
