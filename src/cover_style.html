<style>
body { font: 11pt/1.4 sans-serif; max-width: 52em; margin: 2em auto; padding: 0 1em }
h2 { font-size: 1.1em; margin-top: 2em }
dl { display: grid; grid-template-columns: 6em 1fr }
dt { font-weight: bold }
dd { margin: 0 }
table { border-collapse: collapse; width: 100% }
tr { break-inside: avoid }
th, td { border: 1px solid #999; padding: .3em .5em; text-align: left; vertical-align: top }
th { background: #eee }
th, td:first-child { white-space: nowrap }
small { display: block; color: #555; font-size: 8pt; overflow-wrap: anywhere }
.replies td { white-space: pre-wrap }
</style>
