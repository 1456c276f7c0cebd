ыКП5SМЕzЯq=пюжw	+­~Й_ѕЃМ\ҐіЮиEIЎ