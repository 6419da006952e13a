// Traditional forms
旧 舊
剑 劍

// Quotation marks
“ 「
” 」
