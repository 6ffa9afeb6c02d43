// What a pair took home on one approved day.
import /share/wood { Haul }

// `corrections` tells these figures from the same ones before two corrections.
pub data Report { haul: Haul, corrections: Size = 0 }
