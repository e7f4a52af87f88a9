.yard { touch-action: manipulation; cursor: pointer }
