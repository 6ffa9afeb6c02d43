// What a pair took home on one approved day.
import /share/wood { Haul }

pub data Report { haul: Haul }
