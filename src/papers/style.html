<style>
@page { size: A4; margin: 20mm 22mm; }
body { font: 10.5pt/1.4 Georgia, "Times New Roman", serif; color: #000; max-width: 166mm; margin: 0 auto; }
@media screen { body { padding: 16mm 8mm; } }
header { text-align: center; margin-bottom: 8mm; }
header p { font-size: 14pt; letter-spacing: 0.06em; margin: 0; padding-bottom: 3mm; border-bottom: 0.5pt solid; }
h1 { font-size: 22pt; font-weight: normal; margin: 7mm 0 0; }
h2 { font-size: 12pt; margin: 7mm 0 1mm; break-after: avoid; }
table { width: 100%; border-collapse: collapse; margin: 2mm 0; font-variant-numeric: lining-nums tabular-nums; }
th, td { text-align: left; vertical-align: top; padding: 0.8mm 1.5mm; }
tr { break-inside: avoid; }
thead th { font-size: 9pt; border-bottom: 0.5pt solid; }
tr.group th { padding-top: 3.5mm; border-bottom: 0.25pt solid #888; }
tr.group { break-after: avoid; }
tr.total th { padding-top: 2mm; border-top: 0.5pt solid; }
.number { text-align: right; white-space: nowrap; }
.facts th { width: 45mm; font-weight: normal; color: #444; }
.award { text-align: center; margin-bottom: 6mm; }
.award p { margin: 1.5mm 0; }
.award .large { font-size: 16pt; margin: 2.5mm 0; }
.notice { border: 1pt solid; padding: 2mm 3mm; font-weight: bold; }
.small { font-size: 8.5pt; }
footer { margin-top: 8mm; break-inside: avoid; }
.signatures { display: flex; gap: 15mm; margin-top: 18mm; }
.signatures p { flex: 1; max-width: 75mm; margin: 0; border-top: 0.5pt solid; font-size: 9pt; }
</style>
