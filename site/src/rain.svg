<svg xmlns="http://www.w3.org/2000/svg" width="120" height="240" stroke="#cfdcff" stroke-linecap="round">
  <path d="M8 12l9 18M70 40l7 14M34 96l11 22M98 122l8 16M12 178l7 14M60 196l10 20" opacity=".7"/>
  <path d="M44 8l5 10M104 70l5 10M6 74l4 8M68 140l5 10M100 214l4 8" opacity=".4"/>
</svg>
