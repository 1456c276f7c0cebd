³ÙXku¹J”¡]FÊrâœ…†şíUÀM¤7ÆŞQOœ4+âì