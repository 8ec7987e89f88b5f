.caption { fill: var(--cream); font-size: 15px }
.table-number { fill: #5e421c; font-size: 19px; font-weight: 700; font-variant-numeric: lining-nums }
